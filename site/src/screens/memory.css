.unseen { visibility: hidden; }
