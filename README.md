# enough
A Stet package that finds the items that occur in at least a given number or weight of sorted lists.
