#!/bin/sh
# README.md's programs run by the commands that it gives, and print what it shows.
set -eu

readme=$PWD/README.md
top=$(mktemp -d)
trap 'rm -rf "$top"' EXIT

# Prints one of the blocks in that language, counting from 1.
block() {
  language=$1 number=$2
  awk -v fence='```'"$language" -v number="$number" '
    $0 == "```" { is_inside = 0 }
    is_inside { print }
    $0 == fence && ++seen == number { is_inside = 1 }
  ' "$readme"
}

expect_output() {
  expected=$1
  printed=$(eval "$(block sh 2)")
  [ -n "$expected" ] && [ "$printed" = "$expected" ] && return
  printf 'This printed:\n%s\nand not:\n%s\n' "$printed" "$expected"
  cat src/main.stet
  exit 1
}

# The commands make a folder beside the package's, so they're run in a copy of it.
mkdir "$top/fingerprint"
cp ./*.stet "$top/fingerprint"
cd "$top/fingerprint"
eval "$(block sh 1)"

block stet 1 >src/main.stet
expect_output "$(block text 1)"

block stet 2 >src/main.stet
expect_output "$(block text 2)"

# The renamed Crash takes the place of the one in that program.
{
  block stet 2 | sed '/^data Crash/d; /^Crash is/d; s/cluster:/site:/; s/labels:/attrs:/'
  block stet 3
} >src/main.stet
expect_output "$(block text 2)"
