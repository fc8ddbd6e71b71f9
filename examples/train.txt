# Ann works on the train while the office reorganizes the board.
devices office ann bob

office: add column todo
office: add column review
office: add column done
office: add card design to todo
office: add card build to todo
office: add card test to todo
office: add card ship to todo
sync

ann: offline
ann: add card docs to todo after design
ann: move build to review
ann: move test to done

bob: move test to todo at top
bob: delete column review
sync
office: shorten
bob: crash
sync
show

ann: online
bob: restart
sync
