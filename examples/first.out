paris: search
  Bolt: 1 file
    poster.png
paris: review
  pan.jpg, tagged Home: choose Garden or Kitchen
paris: vocabulary
  Bolt (@paris.1, formerly Spark): 1 file
    poster.png
  Garden (@paris.4.2): 0 files
  Kitchen (@paris.4.1): 1 file
    pan.jpg
  Home (@paris.2): retired, now Garden or Kitchen
