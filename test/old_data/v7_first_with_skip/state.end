
2198211579 12355 61 3 7164
