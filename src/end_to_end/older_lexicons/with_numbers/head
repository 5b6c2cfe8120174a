Ες„6F2eήχώX‹ΛΜ0J„ΤS