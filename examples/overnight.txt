news         3m      at 23:00
documentary  28m     protected
nocturne     6m10s   optional 3
short-story  14m     protected
ambient      6m      shorten-to 1m
ballad       3m40s   optional 2
trailer      40s     optional 1
ident        8s      leads-in

news         3m      at 00:00
symphony     47m     protected
lullaby      4m30s   optional 1
ambient      9m      shorten-to 30s

news         3m      at 01:00 window 10s

night-bed    4m      filler
