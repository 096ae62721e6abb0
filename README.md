# outcomes

Finds the self-consistent rows of rule tables whose outcomes alter the quantities being tested, and
says when there are several or none.
