{1:F01DEMOETAAAXXX0000000000}{2:O7001015270104DEMODEHHAXXX00000000002701041215N}{4:
:27:1/2
:40A:IRREVOCABLE
:20:HH27-00418
:31C:270104
:40E:UCP LATEST VERSION
:31D:270415ADDIS ABABA
:50:BEISPIEL ROESTEREI GMBH
HAMBURG, GERMANY
:59:EXAMPLE COFFEE EXPORT PLC
ADDIS ABABA, ETHIOPIA
:32B:USD148147,20
:39A:05/05
:41D:ANY BANK IN ETHIOPIA
BY NEGOTIATION
:44E:DJIBOUTI
:44F:HAMBURG
:44C:270325
:45A:320 BAGS OF WASHED ARABICA COFFEE, SIDAMO GRADE 2, FOB DJIBOUTI
:46A:1. SIGNED COMMERCIAL INVOICE IN 3 ORIGINALS AND 2 COPIES
2. FULL SET (3/3) OF CLEAN ON BOARD BILLS OF LADING MADE OUT TO
ORDER, MARKED FREIGHT COLLECT, PLUS 2 NON-NEGOTIABLE COPIES
3. ICO CERTIFICATE OF ORIGIN IN ONE ORIGINAL AND
:48:21
:49:WITHOUT
-}
