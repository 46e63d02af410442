{1:F01DEMOETAAAXXX0000000000}{2:O7071400270107DEMODEHHAXXX00000000002701071600N}{4:
:27:1/1
:20:HH27-00418
:21:NONREF
:23:HH27-00418
:31C:270104
:26E:2
:30:270107
:22A:ISSU
:44C:270409
:46B:/DELETE/CERTIFICATE IN
/ADD/CERTIFICATE, LEGALIZED, IN
-}
