.progress { display: flex; justify-content: space-between }
