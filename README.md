# Dating Old German Letters

An HTTP service on Postgres that interprets written dates and place names by where and when a letter was written, and then orders the exchange.
