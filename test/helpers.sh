# What the scripts share. It has no #! line, so it isn't run as one of them.

# Skips the script if there's no git, and otherwise keeps this machine's settings out of it.
need_git() {
  command -v git > /dev/null || { echo "git isn't installed" > "$SKIP_FILE"; exit 0; }
  export GIT_CONFIG_GLOBAL=/dev/null GIT_CONFIG_SYSTEM=/dev/null
  export GIT_AUTHOR_NAME=Ann GIT_AUTHOR_EMAIL=ann@example.org
  export GIT_COMMITTER_NAME=Ann GIT_COMMITTER_EMAIL=ann@example.org
}

# Makes an empty repository, and goes into it.
enter_repository() {
  need_git
  git init -q repository
  cd repository
}

# Commits all that has been changed, under the subject $1.
commit() {
  git add -A
  git commit -qm "$1"
}

# Runs the command that follows $1, and expects that exit code. What it prints is saved in the files
# out and err.
expect_exit() {
  expected_code=$1
  shift
  code=0
  "$@" > out 2> err || code=$?
  if [ "$code" != "$expected_code" ]; then
    printf '%s: expected exit code %s, but got %s: %s\n' "$*" "$expected_code" "$code" "$(cat err)"
    exit 1
  fi
}
