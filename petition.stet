// Steadies the signature rates of small districts, and finds where a petition is strong.
