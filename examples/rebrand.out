tokyo: vocabulary
  Bolt (@paris.1, formerly Spark): 1 file
    poster.png
  Garden (@paris.11.2): 0 files
  Kitchen (@paris.11.1): 1 file
    pan.jpg
  Mobile (@paris.10): 1 file
    lineup.jpg
  Spark (@paris.8): 1 file
    teaser.mp4
  Home (@paris.4): retired, now Garden or Kitchen
  Phones (@paris.2): retired, now Mobile
  Tablets (@paris.3): retired, now Mobile
tokyo: searches
  household = Garden or Kitchen: 2 files
    grill.jpg
    pan.jpg
  launch = Bolt: 1 file
    poster.png
  outdoors = Garden: 0 files
    grill.jpg (depends on review)
tokyo: review
  grill.jpg, tagged Home: choose Garden or Kitchen
