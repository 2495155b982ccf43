From 3fef35bb2da32d16597b5e942c02f591dd3181e6 Mon Sep 17 00:00:00 2001
From: Bo Example <bo@example.org>
Date: Thu, 7 Jan 2027 17:38:54 +0000
Subject: [PATCH 3/3] Revert "Include the limit"

This reverts commit e703b23dbaec0124a0ac6a77d24d8982f43a1205.
---
 greet.c | 2 +-
 1 file changed, 1 insertion(+), 1 deletion(-)

diff --git a/greet.c b/greet.c
index 8914cde..a94f9a1 100644
--- a/greet.c
+++ b/greet.c
@@ -9,7 +9,7 @@ void greet(const char *name)
 
 void count(int limit)
 {
-	for (int i = 0; i <= limit; i++)
+	for (int i = 0; i < limit; i++)
 		printf("%d\n", i);
 }
 
-- 
2.39.5

