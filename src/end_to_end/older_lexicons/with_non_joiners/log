ÁM)‚BÇüRÙ…	ÛŒâ€Œ	Ø±	Ùˆ	Ù…	Nm	i	r	a	v	a	m	ÁM)‚BÇüCÌƒ	BK	ÁM)‚BÇüDq	q	BK	ÁM)‚BÇüEqâ€Œ	BK	ÁM)‚BÇüEÌƒÌƒ	BK	ÁM)‚BÇüFâ€Œ	q	BK	ÁM)‚BÇüGâ€Œâ€Œ	BK	ÁM)‚BÇüFq	qÌƒ	BK	ÁM)‚BÇüFqÌƒ	q	BK	ÁM)‚BÇüGqÌƒâ€Œ	BK	ÁM)‚BÇüGqâ€ŒÌƒ	BK	ÁM)‚BÇüGÌƒ	q	q	BK	ÁM)‚BÇüHÌƒ	qâ€Œ	BK	ÁM)‚BÇüGÌƒÌƒÌƒ	BK	ÁM)‚BÇüHÌƒâ€Œ	q	BK	ÁM)‚BÇüIÌƒâ€Œâ€Œ	BK	ÁM)‚BÇüHâ€Œ	qÌƒ	BK	ÁM)‚BÇüHâ€ŒÌƒ	q	BK	ÁM)‚BÇüIâ€ŒÌƒâ€Œ	BK	ÁM)‚BÇüIâ€Œâ€ŒÌƒ	BK	ÁoÎ‚BÇüQA	u	fâ€Œ	l	a	g	e	Na	U	f	l	a	g	@	ÁoÎ‚BÇüBq	BK	ÁoÎ‚BÇüDqÌƒ	BK	ÁoÎ‚BÇüFqÌƒÌƒ	BK	ÁoÎ‚BÇüGqÌƒâ€Œ	BK	ÁoÎ‚BÇüEqâ€Œ	BK	ÁoÎ‚BÇüGqâ€ŒÌƒ	BK	ÁoÎ‚BÇüHqâ€Œâ€Œ	BK	ÁoÎ‚BÇüCÌƒ	BK	ÁoÎ‚BÇüEÌƒÌƒ	BK	ÁoÎ‚BÇüGÌƒÌƒÌƒ	BK	ÁoÎ‚BÇüHÌƒÌƒâ€Œ	BK	ÁoÎ‚BÇüFÌƒâ€Œ	BK	ÁoÎ‚BÇüHÌƒâ€ŒÌƒ	BK	ÁoÎ‚BÇüIÌƒâ€Œâ€Œ	BK	ÁoÎ‚BÇüDâ€Œ	BK	ÁoÎ‚BÇüFâ€ŒÌƒ	BK	ÁoÎ‚BÇüHâ€ŒÌƒÌƒ	BK	ÁoÎ‚BÇüIâ€ŒÌƒâ€Œ	BK	ÁoÎ‚BÇüGâ€Œâ€Œ	BK	ÁoÎ‚BÇüIâ€Œâ€ŒÌƒ	BK	ÁoÎ‚BÇüJâ€Œâ€Œâ€Œ	BK	ÁM)‚BÇüBq	BG	ÁM)‚BÇüDqÌƒ	BG	ÁM)‚BÇüFqÌƒÌƒ	BG	ÁM)‚BÇüGqÌƒâ€Œ	BG	ÁM)‚BÇüEqâ€Œ	BG	ÁM)‚BÇüGqâ€ŒÌƒ	BG	ÁM)‚BÇüHqâ€Œâ€Œ	BG	ÁM)‚BÇüCÌƒ	BG	ÁM)‚BÇüEÌƒÌƒ	BG	ÁM)‚BÇüGÌƒÌƒÌƒ	BG	ÁM)‚BÇüHÌƒÌƒâ€Œ	BG	ÁM)‚BÇüFÌƒâ€Œ	BG	ÁM)‚BÇüHÌƒâ€ŒÌƒ	BG	ÁM)‚BÇüIÌƒâ€Œâ€Œ	BG	ÁM)‚BÇüDâ€Œ	BG	ÁM)‚BÇüFâ€ŒÌƒ	BG	ÁM)‚BÇüHâ€ŒÌƒÌƒ	BG	ÁM)‚BÇüIâ€ŒÌƒâ€Œ	BG	ÁM)‚BÇüGâ€Œâ€Œ	BG	ÁM)‚BÇüIâ€Œâ€ŒÌƒ	BG	ÁM)‚BÇüJâ€Œâ€Œâ€Œ	BG	