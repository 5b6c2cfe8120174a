มM)BวüFk	i	t	JKโ€	IH	T	ยัFbreaksbA-Bยญ