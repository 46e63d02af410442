module exportcredit

go 1.22
