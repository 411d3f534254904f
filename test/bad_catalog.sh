#!/bin/sh
# The server doesn't start with a catalog that it can't use, and says why.
set -e

expect_refusal() {
  status=0
  timeout 20 "$PROGRAM" --listen "127.0.0.1:$PORT" --catalog "$1" 2>errors.txt || status=$?
  cat errors.txt
  test "$status" -eq 1
  grep -q "$2" errors.txt
}

expect_refusal missing.txt missing.txt

printf '\260\241\n' >euc-kr.txt
expect_refusal euc-kr.txt UTF-8

printf 'News\n\nDrama\t7\n' >tabs.txt
expect_refusal tabs.txt 'line 3 of the catalog has a control character'

printf '%0501d\n' 0 >long.txt
expect_refusal long.txt 'line 1 of the catalog has over 500 characters'
