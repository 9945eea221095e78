# Functions for the scripts beside this file. It has no #! line, so it isn't run as one of them.

# wait_for COMMAND...: waits up to a minute for the command to succeed.
wait_for() {
  for _ in $(seq 600); do
    if "$@"; then return; fi
    sleep 0.1
  done
  echo "still not true: $*"
  exit 1
}

# record PROGRAM: runs an awk program that adds saves to the journal in sheets/, by calling
# save(date, second of the day, project, file). letters(n) is a name for n that has no digits.
record() {
  mkdir -p sheets/.timesheet/journal
  awk 'function save(date, t, project, file) {
    if (date != open_date) {
      if (journal != "") close(journal)
      open_date = date; journal = "sheets/.timesheet/journal/" date ".jsonl"
    }
    printf "{\"type\":\"write\",\"at\":\"%sT%02d:%02d:%02dZ\",", date, t / 3600, t / 60 % 60, t % 60 >> journal
    printf "\"project\":\"%s\",\"file\":\"%s\",\"trace\":\"saved\"}\n", project, file >> journal
  }
  function letters(n,  name) {
    for (; n > 0; n = int(n / 26)) name = name sprintf("%c", 97 + n % 26)
    return name
  }
  '"$1"
}
