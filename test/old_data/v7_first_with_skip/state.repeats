†šcµ“XºzübK-2¯õ|”„x@hÈ¼²¯›ÚQÂ!8