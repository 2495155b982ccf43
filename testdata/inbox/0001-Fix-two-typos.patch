From 737f69ed9a460582e43de5942c551bd319fa359b Mon Sep 17 00:00:00 2001
From: Ann Example <ann@example.org>
Date: Thu, 7 Jan 2027 09:03:53 +0000
Subject: [PATCH 1/2] Fix two typos

---
 greet.c | 4 ++--
 1 file changed, 2 insertions(+), 2 deletions(-)

diff --git a/greet.c b/greet.c
index 53c4fe6..e1350a3 100644
--- a/greet.c
+++ b/greet.c
@@ -2,7 +2,7 @@
 
 void greet(const char *name)
 {
-	printf("Helo, %s\n", name);
+	printf("Hello, %s\n", name);
 }
 
 void count(int limit)
@@ -13,5 +13,5 @@ void count(int limit)
 
 void part(const char *name)
 {
-	printf("Godbye, %s\n", name);
+	printf("Goodbye, %s\n", name);
 }
