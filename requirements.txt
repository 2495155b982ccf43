# The module needs only Python's standard library.
# files: python/patch_fingerprint.py python/patch_parser
