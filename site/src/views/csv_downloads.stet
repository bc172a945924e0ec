// Downloads the month's daily report, or its statement, as a CSV.
import browser
import ../book
import ../rules/files { month_csv, statement_csv }
import ../rules/statement { Statement }
import ../viewing

pub fn download_month() {
  Files.download(
    File([month_csv(book.field, viewing.month.name)], "{book.field.name} {viewing.month.name}.csv")
  )
}

pub fn download_statement(statement: Statement) {
  mark = if book.field.is_closed(statement.month) { "" } else { " draft" }
  name = "{statement.field_name} statement {statement.month}{mark}.csv"
  Files.download(File([statement_csv(statement)], name))
}
