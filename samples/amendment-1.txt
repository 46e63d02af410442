{1:F01DEMOETAAAXXX0000000000}{2:O7070930270106DEMODEHHAXXX00000000002701061130N}{4:
:27:1/1
:20:HH27-00418
:21:NONREF
:23:HH27-00418
:31C:270104
:26E:1
:30:270106
:22A:ISSU
:31D:270430ADDIS ABABA
:32B:USD18518,40
:45B:/DELETE/320 BAGS
/ADD/360 BAGS
:46B:/DELETE/5. FUMIGATION CERTIFICATE IN 1 ORIGINAL
/ADD/7. PHYTOSANITARY CERTIFICATE IN 1 ORIGINAL AND 1 COPY
:71N:APPL
-}
