{1:F01DEMOETAAAXXX0000000000}{2:O7011015270104DEMODEHHAXXX00000000002701041215N}{4:
:27:2/2
:20:HH27-00418
:46A:TWO (2) COPIES
4. WEIGHT CERTIFICATE IN TRIPLICATE
5. FUMIGATION CERTIFICATE IN 1 ORIGINAL
6. BENEFICIARY'S CERTIFICATE STATING THAT 1 SET OF COPIES HAS
BEEN SENT TO THE APPLICANT
:47A:+ALL DOCUMENTS MUST BE IN ENGLISH
+MOISTURE MUST NOT EXCEED
11.5 PCT
-}
