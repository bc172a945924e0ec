.apart { margin-right: auto; }
