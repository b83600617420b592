
633947510 9239 42 2 5559
