From petrel@example.org Tue Jan  5 06:00:00 2027
From: R/V Petrel <petrel@example.org>
Subject: Cast 42 part 3 of 3

# lines=2 crc32=3d7997df
75,16.10,35.54
100,14.72,35.49

From petrel@example.org Tue Jan  5 06:00:00 2027
From: R/V Petrel <petrel@example.org>
Subject: Cast 42 part 2 of 3
MIME-Version: 1.0
Content-Type: text/csv
Content-Disposition: attachment; filename=chunk.csv
Content-Transfer-Encoding: base64

IyBsaW5lcz0yIGNyYzMyPTg5ODA3OTRjCjI1LDE3Ljg3LDM1LjU4CjUwLDE3Ljg1LDM1LjU4Cg==

