# readable

A Stet package that finds books with only a few words that a particular child doesn't know.
