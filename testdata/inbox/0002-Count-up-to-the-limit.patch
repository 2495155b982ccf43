From 8f7e7b6ba7570236807f7c3e5bfb7244963107fc Mon Sep 17 00:00:00 2001
From: Ann Example <ann@example.org>
Date: Thu, 7 Jan 2027 09:03:53 +0000
Subject: [PATCH 2/2] Count up to the limit

---
 greet.c | 2 +-
 1 file changed, 1 insertion(+), 1 deletion(-)

diff --git a/greet.c b/greet.c
index e1350a3..f2b4348 100644
--- a/greet.c
+++ b/greet.c
@@ -7,7 +7,7 @@ void greet(const char *name)
 
 void count(int limit)
 {
-	for (int i = 0; i < limit; i++)
+	for (int i = 0; i <= limit; i++)
 		printf("%d\n", i);
 }
 
