#!/bin/sh
# Adds exports that would give a plain member the invitation code to a copy of the project, one at a
# time, and fails unless the compiler refuses each for the reason that's given.
cd "$(dirname "$0")/.." || exit
exec 9< test/support/lock.sh
sh test/support/lock.sh --shared <&9 || exit

copy=$(mktemp -d) || exit
trap 'rm -rf "$copy"' EXIT
cp -R package.stet saved share site src "$copy" || exit
status=0

# Takes a pattern for the error, the export, and any import that it needs.
expect_refused() {
  { echo "$3"; cat src/invitations.stet; echo "$2"; } > "$copy/src/invitations.stet"
  if report=$(cd "$copy" && stet check src/main.stet 2>&1 9<&-) ||
      ! printf '%s\n' "$report" | grep -q "error: $1"; then
    printf 'This should have been refused with "%s":\n%s\n%s\n\n' "$1" "$2" "$report"
    status=1
  fi
}

query='export query link_of(user: User, db: State, club_id: Text)'
mutation='export mutation link_of(user: User, edit db: State, club_id: Text)'
member='access.membership(db, user, club_id)'
code="$member.club.invitation_code"

for export in "$query" "$mutation"; do
  expect_refused 'type-mismatch.*InvitationCode' "$export -> Text { $code }"
  expect_refused 'other-route.*expose' "$export -> Text { $code.expose() }"
done

expect_refused 'private-field' "$query -> Text { $code.text }"
expect_refused 'unmet-trait.*InvitationCode' "$query -> Club { $member.club }" 'import ./club { Club }'
expect_refused 'unmet-trait.*InvitationCode' "$query -> List<u8> { bytes.encode($code) }" 'import bytes'
expect_refused 'not-printable' "$query -> Int { fail calls.invalid(\"{$code}\") }" 'import calls'

# A host's own request could otherwise put it where members would read it.
expect_refused 'other-route.*Membership.invitation_code' \
  "$mutation { db.names.put(user.id, $member.invitation_code() else \"host\") }"

exit $status
