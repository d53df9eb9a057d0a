usage: keeper play [options] STORY
run the steps in a file
  --seed N    decides how long each message takes (1 by default)
  --nodes N   how many nodes the chain starts with (at least 1) (3 by default)
  --copies N  how many copies a take needs before it's acknowledged (at least 1) (1 by default)
  --answers   print only the answers, the retirements and how it ended
  -h, --help
