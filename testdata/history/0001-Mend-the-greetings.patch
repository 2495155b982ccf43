From d11d975af7b68d0240ce41c8d088652f01522557 Mon Sep 17 00:00:00 2001
From: Bo Example <bo@example.org>
Date: Thu, 7 Jan 2027 17:38:54 +0000
Subject: [PATCH 1/3] Mend the greetings

---
 greet.c | 4 ++--
 1 file changed, 2 insertions(+), 2 deletions(-)

diff --git a/greet.c b/greet.c
index 02329d8..a94f9a1 100644
--- a/greet.c
+++ b/greet.c
@@ -4,7 +4,7 @@
 
 void greet(const char *name)
 {
-	printf("Helo, %s\n", name);
+	printf("Hello, %s\n", name);
 }
 
 void count(int limit)
@@ -15,5 +15,5 @@ void count(int limit)
 
 void part(const char *name)
 {
-	printf("Godbye, %s\n", name);
+	printf("Goodbye, %s\n", name);
 }
-- 
2.39.5

