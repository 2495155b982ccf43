From 8f7e7b6ba7570236807f7c3e5bfb7244963107fc Mon Sep 17 00:00:00 2001
From: Ann Example <ann@example.org>
Date: Thu, 7 Jan 2027 09:03:53 +0000
Subject: [PATCH 0/2] Small fixes to greet.c

Both were found while reading the output.

Ann Example (2):
  Fix two typos
  Count up to the limit

 greet.c | 6 +++---
 1 file changed, 3 insertions(+), 3 deletions(-)

