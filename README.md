# mulwindow

A Stet package that computes just the low, high or middle words of a long product.
