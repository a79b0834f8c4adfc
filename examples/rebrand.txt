nodes paris tokyo lima

paris: create Spark
paris: create Phones
paris: create Tablets
paris: create Home
paris: save launch as Spark
paris: save household as Home
sync

# Paris rebrands while the other offices are out of touch.
offline tokyo lima
paris: rename Spark to Bolt
paris: create Spark                     # a new product takes the old name
paris: tag teaser.mp4 Spark
paris: combine Phones Tablets into Mobile
paris: split Home into Kitchen Garden
paris: save outdoors as Garden

# They go on tagging with the old labels.
tokyo: tag poster.png Spark
tokyo: tag lineup.jpg Phones
lima: tag lineup.jpg Tablets
lima: tag pan.jpg Home
lima: tag grill.jpg Home
crash lima

online tokyo lima
restart lima
sync
lima: choose pan.jpg Home as Kitchen
sync
tokyo: show
