// Reads a letter of credit and its amendments, and gives the terms now in force.
