// Permutes a huge power-of-two array by rearranging and flipping its index bits, in place and in
// cache-sized tiles.

pub module
