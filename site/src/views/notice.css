p { margin: 0 0 0.7rem }
