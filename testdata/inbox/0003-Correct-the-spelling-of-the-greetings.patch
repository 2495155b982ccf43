From cb19b44368a2f31c245382a2dab8501a8b0bfcd9 Mon Sep 17 00:00:00 2001
From: Ann Example <ann@example.org>
Date: Thu, 7 Jan 2027 09:03:53 +0000
Subject: [PATCH] Correct the spelling of the greetings

---
 greet.c | 4 ++--
 1 file changed, 2 insertions(+), 2 deletions(-)

diff --git a/greet.c b/greet.c
index ea6fed4..2cb0578 100644
--- a/greet.c
+++ b/greet.c
@@ -4,7 +4,7 @@
 
 void greet(const char *name)
 {
-	printf("Helo, %s\n", name);
+    printf("Hello, %s\n", name);
 }
 
 void count(int limit)
@@ -15,5 +15,5 @@ void count(int limit)
 
 void part(const char *name)
 {
-	printf("Godbye, %s\n", name);
+    printf("Goodbye, %s\n", name);
 }
-- 
2.39.5

