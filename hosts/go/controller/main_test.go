package main

func Example() {
	main()
	// Output:
	// rack d is added: 192 moves in 12 batches
	// a1 is drained: 102 moves in 5 batches
	// b2 fails: 181 moves in 8 batches
	// b1 grows: 26 moves in 4 batches
	// a1 reboots: 0 copies caught up
	// a2 reboots: 128 copies caught up
	// b1 reboots: 128 copies caught up
	// c1 reboots: 128 copies caught up
	// c2 reboots: 128 copies caught up
	// d1 reboots: 128 copies caught up
	// d2 reboots: 128 copies caught up
	// a1 holds 0, and its share is 0
	// a2 holds 128, and its share is 128
	// b1 holds 128, and its share is 128
	// c1 holds 128, and its share is 128
	// c2 holds 128, and its share is 128
	// d1 holds 128, and its share is 128
	// d2 holds 128, and its share is 128
}
