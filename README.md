# circuit

Arranges the stations and starting positions of a small circuit class, so that clients never need
the same weights at once.
