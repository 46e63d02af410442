module exportcredit

go 1.21
