// Warns of each saved field that can't be read, and offers its text until that's discarded.
import browser
import widgets/dialog
import ../book
import ../notices { warn_of_refusal }
import ../unreadable_texts

action ask_to_discard(text: Text) {
  skip if running

  begun_in = book.stamp
  is_sure = await dialog.confirm(
    "Discard the saved text?",
    detail: "Its records will be gone for good, unless you've downloaded it or have a backup.",
    accept: "Discard",
    is_destructive: true,
  )
  if not is_sure { return }
  book.discard_unreadable(begun_in, text) catch refusal { warn_of_refusal(refusal) }
}

pub view UnreadableWarnings() {
  for text in unreadable_texts.all {
    <section class="alert danger unreadable" role="alert">
      <p>
        if book.field.is_sample {
          "A field that was saved here can't be read, so this is the sample."
        } else {
          "A field that was saved here can't be read."
        }
        " Its text is kept until you discard it."
      </p>
      <button class="small" on.click={Files.download(File([text], "Unreadable field.json"))}>
        "Download its text"
      </button>
      <button class="small ghost danger" on.click={ask_to_discard(text)}>"Discard its text"</button>
    </section>
  }
}
