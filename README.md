# cells

A Stet package that builds the exact subdivision of the plane by a set of lines.
