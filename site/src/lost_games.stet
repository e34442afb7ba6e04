// The notice that saved games couldn't be read.
