
114011768 4673 7 2 3670
