มM)BวüHc	o	a	t	GK	OW	T	มoฮBวüFc	u	t	GK	AH	T	ยัDstopbAKAT