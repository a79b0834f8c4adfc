nodes paris tokyo
paris: create Spark
paris: create Home
sync

offline tokyo
paris: rename Spark to Bolt
paris: split Home into Kitchen Garden
tokyo: tag poster.png Spark
tokyo: tag pan.jpg Home
online tokyo
sync

paris: search Bolt
paris: review
paris: choose pan.jpg Home as Kitchen
paris: vocabulary
