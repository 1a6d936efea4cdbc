# indexbits

A Stet package that permutes a huge power-of-two array by rearranging and flipping its index bits, in place and in cache-sized tiles.
