autocomplete bookmark crowdfund crowdsource declutter decrypt digitize downsize downvote google
homeschool livestream message microwave monetize multitask network outsource photobomb preorder
reboot rebrand reinstall repost repurpose retweet subordinate unblock unfollow unfriend uninstall
unmute unsubscribe upcycle upvote vape videotape
