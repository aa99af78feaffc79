#!/bin/sh
# Adds exports that would give a plain member the invitation code, each to a copy of the project, and
# fails unless the compiler refuses every one for the reason that's given.
cd "$(dirname "$0")/.." || exit
copy=$(mktemp -d) || exit
trap 'rm -rf "$copy"' EXIT
cp -R package.stet saved share site src "$copy" || exit

status=0
club='access.membership(db, user, club_id).club'

# Takes a pattern for the error, and the export.
expect_refused() {
  { cat src/invitations.stet; printf '\n%s\n' "$2"; } > "$copy/src/invitations.stet"
  if report=$(cd "$copy" && stet check src/main.stet 2>&1) ||
      ! printf '%s\n' "$report" | grep -q "error: $1"; then
    printf 'This should have been refused with "%s":\n%s\n%s\n\n' "$1" "$2" "$report"
    status=1
  fi
}

expect_refused '.*InvitationCode' "export query link_of(user: User, db: State, club_id: Text) -> Text {
  $club.invitation_code
}"

expect_refused '.*InvitationCode' "export mutation link_of(user: User, edit db: State, club_id: Text) -> Text {
  $club.invitation_code
}"

exit $status
