// The bid clerk of a live livestock auction, as a library for a sale program in C.
