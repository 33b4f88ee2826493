# overlaps
Decides whether a graph of overlaps could come from stretches along one line. It returns such
intervals, or a small structure that makes it impossible.
