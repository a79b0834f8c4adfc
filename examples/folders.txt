nodes paris tokyo
paris: create Home
sync
offline tokyo
paris: tag cook/pan.jpg Home
paris: tag cook/herbs.jpg Home
paris: tag yard/rake.jpg Home
paris: tag logo.png Home
paris: split Home into Kitchen Garden
paris: backlog

paris: decide cook/ Home as Kitchen
paris: choose cook/herbs.jpg Home as Garden  # an exception
tokyo: tag cook/wok.jpg Home                 # a late tag
online tokyo
sync
tokyo: decisions
tokyo: search Kitchen
