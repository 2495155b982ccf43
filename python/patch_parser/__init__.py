"""Reads a patch, for patch_fingerprint.py."""
