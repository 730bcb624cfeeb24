From petrel@example.org Mon Jan  4 06:00:00 2027
From: R/V Petrel <petrel@example.org>
Subject: Cast 41 part 2 of 2
MIME-Version: 1.0
Content-Type: text/csv
Content-Disposition: attachment; filename=chunk.csv
Content-Transfer-Encoding: base64

IyBsaW5lcz0zIGNyYzMyPWE5MzIyYzc5CjMwLDE4LjI4LDM1LjYxCjQwLDE3LjY1LDM1LjYwCjYw
LDE1LjkwLDM1LjU1Cg==

From petrel@example.org Mon Jan  4 06:00:00 2027
From: R/V Petrel <petrel@example.org>
Subject: Cast 41 part 1 of 2

# lines=3 crc32=5b227f5b
2,18.42,35.61
10,18.31,35.61
20,18.30,35.61

From petrel@example.org Mon Jan  4 06:00:00 2027
From: R/V Petrel <petrel@example.org>
Subject: Cast 42 part 1 of 3

# lines=2 crc32=7fa6844f
2,17.90,35.58
10,17.88,35.58

From petrel@example.org Mon Jan  4 06:00:00 2027
From: R/V Petrel <petrel@example.org>
Subject: Cast 42 part 3 of 3

# lines=2 crc32=3d7997df
75,16.10,35.54
100,14.7,35.49

From petrel@example.org Mon Jan  4 06:00:00 2027
From: R/V Petrel <petrel@example.org>
Subject: Cast 41 part 1 of 2

# lines=3 crc32=5b227f5b
2,18.42,35.61
10,18.31,35.61
20,18.30,35.61

