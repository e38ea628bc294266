# Joining two game worlds

A survival game's administration service, over HTTP and on Postgres. It folds a quiet world into
another without costing its players their progress.
