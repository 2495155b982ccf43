#!/bin/sh
# Has diff and git write a patch for each change from one kind of file to another, and runs the built
# program, $PROGRAM, on them. No two are the same edit, so each is refused or in a group of its own.
set -eu
. "$(dirname "$0")/helpers.sh"
need_git
export LC_ALL=C

# Makes a file of kind $1 at the path $2. $3 sets its contents apart.
make_file() {
  case $1 in
    missing) ;;
    empty) : > "$2" ;;
    text) echo "$3" > "$2" ;;
    program) echo "$3" > "$2"; chmod +x "$2" ;;
    binary) printf '%s\0' "$3" > "$2" ;;
    link) ln -s "$3" "$2" ;;
    folder) mkdir "$2" ;;
    pipe) mkfifo "$2" ;;
    submodule)
      git init -q "$2"
      git -C "$2" commit -q --allow-empty -m "$3"
      ;;
  esac
}

# Every patch has the same hunk too, which is all that's left if the other change is passed over.
make_folder() {
  rm -rf "$1"
  mkdir "$1"
  echo "$1" > "$1/shared"
  make_file "$2" "$1/$name" "$1"
}

# Saves a patch in the folder $1, unless it says nothing of the file. "Only in" isn't part of the
# edit, as NOTES.md says.
save_patch() {
  mkdir -p "patches/$1"
  cat > patch
  if grep -v '^Only in ' patch | grep -qF "$name"; then mv patch "patches/$1/$name"; fi
}

tree_of() {
  rm -f repository/.git/index
  git --git-dir=repository/.git --work-tree="$1" add -A 2> /dev/null
  git -C repository write-tree
}

kinds='missing empty text binary link folder pipe'
for old in $kinds; do
  for new in $kinds; do
    name=$old-to-$new
    make_folder old "$old"
    make_folder new "$new"
    diff -ruN --no-dereference old new 2> /dev/null | save_patch diff
  done
done

git init -q repository
kinds='missing empty text program binary link submodule'
for old in $kinds; do
  for new in $kinds; do
    # Git sorts the files, so one name comes before the shared hunk and one after it.
    for name in "a-$old-to-$new" "z-$old-to-$new"; do
      make_folder old "$old"
      make_folder new "$new"
      trees="$(tree_of old) $(tree_of new)"
      for option in --patch --binary --submodule=log --irreversible-delete; do
        git -C repository diff "$option" $trees | save_patch "git$option"
      done
    done
  done
done

for folder in patches/*; do
  case $folder in
    # These hold all that a patch needs, so none may be refused.
    */git--patch | */git--binary) expect_exit 0 "$PROGRAM" "$folder" ;;
    *) expect_exit 2 "$PROGRAM" "$folder" ;;
  esac

  grep -q ', 0 shared$' out || { echo "$folder:"; grep -A3 'is shared by' out || cat err; exit 1; }
done
