ÁM)‚BÇüXn	e	w	 	y	o	r	k	 	(	1	2	)	NN	UW	Y	AO	R	K	ÁM)‚BÇüTr	e	a	d	(	2	)	(	1	)	GR	IY	D	