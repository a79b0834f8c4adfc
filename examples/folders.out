paris: backlog
  tagged Home, choose Garden or Kitchen: 4 files
    (no folder): 1 file
    cook/: 2 files
    yard/: 1 file
tokyo: decisions
  cook/, tagged Home, as Kitchen: 2 files
tokyo: search
  Kitchen: 2 files
    cook/pan.jpg
    cook/wok.jpg
    logo.png (depends on review)
    yard/rake.jpg (depends on review)
