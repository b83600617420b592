
3815128765 9291 22 3 5364
