# Fair shares of machine time

An HTTP service that books research time on one quantum computer, by each group's share and its
fading history of use.
