# The scripts run side by side, but play.sh has to run alone. On a busy machine, the toolchain's
# script that it calls can fail as it removes a folder that Chromium is still writing to.
#
# So each script opens this file, and runs it with that as its input. play.sh passes --exclusive and
# the others --shared. It returns once it has the lock, which lasts until the caller closes the file
# or ends. On a system that has no flock, the scripts just run together.
command -v flock > /dev/null || exit 0
exec flock "$1" 0
