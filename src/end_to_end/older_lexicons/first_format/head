ФЮ,ѓ6F2eЮ=JВuй